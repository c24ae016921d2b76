// Lays the page's text and controls over the picture, in the picture's own units.
import ../layout { Area }
import ../session

pub view Stage(children: view()) {
  stage = session.arrangement.stage

  <div class="stage {session.shape.name}" style.aspect-ratio="{stage.width / stage.height}">
    children()
  </div>
}

pub view Placed(area: Area, children: view()) {
  stage = session.arrangement.stage

  <div
    class="placed"
    style.left="{(area.left - stage.left) / stage.width * 100}%"
    style.top="{(area.top - stage.top) / stage.height * 100}%"
    style.width="{area.width / stage.width * 100}%"
    style.height="{area.height / stage.height * 100}%"
  >
    children()
  </div>
}

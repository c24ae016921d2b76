// The row above the chart.
import icons { Icon }
import widgets/menus
import ../mixtures { Mixture }
import ../session
import ../sound
import ./help

pub view Toolbar() {
  <div class="buttons toolbar">
    <MixtureMenu/>
    <button
      aria-pressed={session.is_demonstrating}
      disabled={session.bench.sample.is_unknown()}
      data-tip="Watch the bench sort itself"
      on.click={session.toggle_demonstration()}
    >
      <Icon name={icons.play}/>"Show me"
    </button>
    <button
      aria-pressed={session.is_slow}
      data-tip="See each squeeze in slow motion"
      on.click={session.toggle_slow()}
    >
      <Icon name={icons.snail}/>"Slow"
    </button>
    <button
      aria-pressed={session.is_steady}
      data-tip="Show each speck at the middle of its swing"
      on.click={session.toggle_steady()}
    >
      <Icon name={icons.aperture}/>"Steady"
    </button>
    <button
      class="icon"
      aria-label="Sound"
      aria-pressed={sound.is_on}
      data-tip="Hear the beat"
      on.click={sound.toggle()}
    >
      <Icon name={if sound.is_on { icons.volume_2 } else { icons.volume_x }}/>
    </button>
    <button class="icon" aria-label="Help" data-tip="How the trap works" on.click={help.open()}>
      "?"
    </button>
  </div>
}

view MixtureMenu() {
  <menus.Menu aria-label="Start a mixture" class="mixture">
    view label() {
      {session.bench.sample.title()} <Icon name={icons.chevron_down}/>
    }
    for mixture in Mixture.all {
      <menus.RadioItem
        checked={session.bench.sample == :known(mixture)}
        on.click={session.start(:known(mixture))}
      >
        {mixture.title}
        <span class="swatches">
          for kind in mixture.kinds() { <i class={kind.name}></i> }
        </span>
      </menus.RadioItem>
    }
    <menus.RadioItem checked={session.bench.sample.is_unknown()} on.click={session.start_unknown()}>
      "An unknown" <span class="swatches"><i class="gray"></i></span>
    </menus.RadioItem>
  </menus.Menu>
}

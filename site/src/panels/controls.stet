// The buttons that move specks about, and the labels under the jars.
import icons { Icon }
import ../advice { advise }
import ../kinds { Kind }
import ../session

live sample = session.bench.sample
live is_finished = session.bench.is_finished()
live next_step = advise(session.bench)

pub view TrapActions() {
  <div class="buttons moves" class.finished={@is_finished}>
    <button
      class.primary={session.bench.ledger.entries.is_empty()}
      disabled={session.bench.flask.is_empty()}
      on.click={session.make(:toggle_pouring)}
    >
      <Icon name={icons.flask_round}/>
      if session.bench.is_pouring { "Stop pouring" } else { "Pour" }
    </button>
    <button disabled={not session.bench.can_empty(:poles)} on.click={session.make(:shake_poles)}>
      <Icon name={icons.sparkles}/>"Shake the poles"
    </button>
    <button
      aria-pressed={session.bench.is_scanning()}
      disabled={not session.bench.can_scan()}
      on.click={session.make(:toggle_scan)}
    >
      <Icon name={icons.activity}/>"Scan"
    </button>
    if @is_finished { <NextSample/> }
  </div>
  <p class="advice" role="status">{@next_step.sentence()}</p>
}

view NextSample() {
  if @sample is :known(mixture) {
    <button class="primary" on.click={session.start(:known(mixture.next()))}>
      "Next mixture"<Icon name={icons.arrow_right}/>
    </button>
  } else {
    <button class="primary" on.click={session.start_unknown()}>
      "Another unknown"<Icon name={icons.arrow_right}/>
    </button>
  }
}

pub view JarLabels() {
  <div class="jars" class.unknown={@sample.is_unknown()}>
    for kind in @sample.shelf() { <JarLabel kind={kind}/> }
  </div>
}

// An unknown's jar says how many specks it has, and not how many there are to find.
fn tally(jar: Kind) -> Text {
  ledger = session.bench.ledger
  if @sample.is_unknown() { return ledger.count(:jar(jar)).with_noun("speck", "specks") }
  portion = @sample.portions().first_where(other => other.kind == jar) else panic("it has no jar")
  "{ledger.count_of(jar, :jar(jar))}/{portion.count}"
}

view JarLabel(kind: Kind) {
  live purity = session.bench.ledger.purity(kind)
  live can_fill = session.bench.can_empty(:trap)
  live is_alone = session.bench.looks_alone(kind)

  <div class="jar {kind.name}">
    <p class="kind-name">{kind.label}</p>
    <p><small><span>"mass {kind.mass}"</span>" "<span>"charge +{kind.charge}"</span></small></p>
    <p class="contents">
      if @purity is some(percent) {
        <span>{tally(kind)}</span>" "<span>"{percent}% pure"</span>
      } else {
        "empty"
      }
    </p>
    <div class="buttons">
      <button
        class.primary={@can_fill and @is_alone}
        aria-label="Fill the {kind.label} jar"
        disabled={not @can_fill}
        on.click={session.make(:fill_jar(kind))}
      >
        "Fill"
      </button>
      <button
        class="icon"
        aria-label="Tip the {kind.label} jar back"
        data-tip="Tip it back into the trap"
        disabled={not session.bench.can_empty(:jar(kind))}
        on.click={session.make(:tip_back(kind))}
      >
        <Icon name={icons.undo_2}/>
      </button>
    </div>
  </div>
}

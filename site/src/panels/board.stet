// The chart and the spectrum share one board, and a tab for each brings it to the front.
import widgets/tabs
import ../layout { Sheet }
import ../session
import ./chart_labels { Chart }
import ./spectrum_labels { Spectrum }
import ./stage { Placed }

pub view Board() {
  <Placed area={session.arrangement.tabs}>
    <tabs.Tabs
      id="board"
      aria-label="What the board shows"
      items={Sheet.all}
      selected={session.sheet}
      on.select={session.show(value)}
    >
      view label(sheet) { {sheet.title} }
    </tabs.Tabs>
  </Placed>
  <Placed area={session.arrangement.chart}>
    <tabs.Panel id="board" tabindex={if session.sheet == :chart { -1 } else { 0 }}>
      match session.sheet {
        :chart => <Chart/>
        :spectrum => <Spectrum/>
      }
    </tabs.Panel>
  </Placed>
}

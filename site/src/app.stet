import widgets/tabs
import ./desk { Screen }
import ./views/chart { Chart }
import ./views/label_art { SharedArt }
import ./views/suitcase { Suitcase }

view Page() {
  <div class="office light">
    <SharedArt/>
    <header><h1>"The Unclaimed Suitcase"</h1></header>
    <main><Folder/></main>
  </div>
}

view Folder() {
  <tabs.Tabs
    id="screens"
    class="folder-tabs"
    aria-label="The case file"
    items={Screen.all}
    selected={desk.screen}
    on.select={desk.show(value)}
  >
    view label(screen) { {screen.title} }
  </tabs.Tabs>
  <tabs.Panel id="screens" class="folder">
    match desk.screen {
      :suitcase => <Suitcase/>
      :map => <Chart route={[]}/>
    }
  </tabs.Panel>
}

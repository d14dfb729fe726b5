import ./views/label_art { SharedArt }
import ./views/suitcase { Suitcase }

view Page() {
  <div class="office light">
    <SharedArt/>
    <header><h1>"The Unclaimed Suitcase"</h1></header>
    <main><div class="folder"><Suitcase/></div></main>
  </div>
}

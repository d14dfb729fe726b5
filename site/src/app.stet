import widgets/dialog
import widgets/tabs
import ./desk
import ./hand
import ./saving
import ./screens { Screen }
import ./views/advice { OutOfRequests }
import ./views/board { Board }
import ./views/clerk_list { ClerkList }
import ./views/comparison { Comparison }
import ./views/ending { Ending }
import ./views/label_art { SharedArt }
import ./views/letters { Letters }
import ./views/map_room { MapRoom }
import ./views/masthead { Masthead }
import ./views/reading_room { ReadingRoom }
import ./views/suitcase { Suitcase }
import ./views/unread { Unread }
import ./views/unsaved { Unsaved }

view Page() {
  <div class="office light">
    <SharedArt/>
    <Masthead/>
    <Unsaved/>
    if saving.salvaged is some(salvaged) { <Unread set_aside={salvaged.set_aside}/> }
    <div class="desk">
      <main><Folder/></main>
      <Board/>
    </div>
    <dialog.ConfirmDialog/>
    if hand.candidate is some(mention) { <Comparison picked={mention}/> }
  </div>
}

view Folder() {
  <tabs.Tabs
    id="screens"
    class="folder-tabs"
    aria-label="The case file"
    items={Screen.all}
    selected={screens.current}
    on.select={screens.show(value)}
  >
    view label(screen) { {screen.title} }
  </tabs.Tabs>
  <tabs.Panel id="screens" class="folder">
    if desk.game.requests_left() == 0 and not desk.game.is_solved() { <OutOfRequests/> }
    <div id="screen" tabindex="-1"><OpenScreen/></div>
  </tabs.Panel>
}

view OpenScreen() {
  match screens.current {
    :suitcase => if desk.game.is_solved() { <Ending/> } else { <Suitcase/> }
    :map => <MapRoom/>
    :pages => <ReadingRoom/>
    :letters => <Letters/>
    :clerks => <ClerkList/>
  }
}

import widgets/tabs
import ./views/editor { Editor }
import ./views/narrator { Narrator }
import ./views/night { Night }
import ./views/years { Years }

view Page() {
  <div class="page dark">
    <header><h1>"Antlers to Hold the Sky"</h1><Years/></header>
    <main class="stage"><tabs.Panel id="years"><Night/><Narrator/></tabs.Panel></main>
    <Editor/>
  </div>
}

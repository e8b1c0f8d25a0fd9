import ./views/editor { Editor }
import ./views/narrator { Narrator }
import ./views/night { Night }

view Page() {
  <div class="page dark">
    <header><h1>"Antlers to Hold the Sky"</h1></header>
    <main class="stage"><Night/><Narrator/></main>
    <Editor/>
  </div>
}

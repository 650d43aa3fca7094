import ./board { Board }
import ./deal { deal }

var game = deal(1)

view Page() {
  <main class="light">
    <div class="stage"><Board game={@game}/></div>
  </main>
}

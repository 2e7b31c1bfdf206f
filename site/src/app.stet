import ./views/stage { Stage }
import ./views/top_bar { TopBar }

view Page() {
  <div class="game dark">
    <TopBar/>
    <main>
      <div class="scene"><Stage/></div>
    </main>
  </div>
}

import ./board { Board }
import ./panels { Controls, Prompt, Story }

view Page() {
  <main class="game dark">
    <header class="masthead">
      <h1><em>"Down"</em>" Is Where You Read"</h1>
    </header>
    <Story/>
    <div class="stage"><Board/></div>
    <Prompt/>
    <Controls/>
  </main>
}

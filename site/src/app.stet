import ./board { Board }

view Page() {
  <main class="game dark">
    <header class="masthead">
      <h1>"Down Is Where You Read"</h1>
    </header>
    <div class="stage"><Board/></div>
  </main>
}

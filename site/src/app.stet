import ./board { Board }
import ./tray { Tray }

view Page() {
  <div class="app dark">
    <header>
      <hgroup>
        <h1>"Poems the Length of Pi"</h1>
        <p>"Each word has as many letters as its digit, and 0 means ten."</p>
      </hgroup>
    </header>
    <main>
      <div class="workbench">
        <Board/>
        <Tray/>
      </div>
    </main>
  </div>
}

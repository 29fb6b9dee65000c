import ./board_view { BoardPicture }

view Page() {
  <main class="hall dark">
    <header>
      <hgroup>
        <h1>"Riffle " <span>"the departure board"</span></h1>
      </hgroup>
    </header>
    <BoardPicture/>
  </main>
}

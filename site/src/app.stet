import widgets/toasts
import ./views/report { Report }
import ./views/shelf { Shelf }
import ./views/stage { Stage }

view Page() {
  <div class="app dark">
    <header>
      <hgroup>
        <h1>"The Face Between Things"</h1>
        <p>"Push objects together until the gap between them is somebody."</p>
      </hgroup>
    </header>
    <main class="studio">
      <Stage/>
      <Shelf/>
      <Report/>
    </main>
    <toasts.ToastList/>
  </div>
}

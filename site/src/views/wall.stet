// The gallery's wall of saved faces.
import browser
import icons { Icon }
import ../gallery { Face }
import ../guests
import ../rooms
import ../sharing

pub view Wall() {
  if not gallery.newest_first.is_empty() {
    <ul class="wall" tabindex="-1">
      for face in gallery.newest_first { <Frame face={face}/> }
    </ul>
  } else if not gallery.is_loading {
    <div class="bare">
      <h2>"Nobody here yet"</h2>
      <p>"Close a gap, reverse the colors, and save whoever you find."</p>
      <button class="primary" on.click={rooms.enter(:free)}>"Go and find somebody"</button>
    </div>
  }
}

view Frame(face: Face) {
  <li>
    <canvas
      role="img"
      aria-label="A portrait of {face.name}"
      on.mount={gallery.paint_face(element, face, 540)}
    ></canvas>
    <h2>{face.name}</h2>
    <div class="buttons">
      <button
        aria-label="Play {face.name}"
        data-tip="Sets it as a puzzle"
        on.click={guests.play(face.name, face.layout)}
      >
        "Play"
      </button>
      <button
        aria-label="Open {face.name}"
        data-tip="Puts its objects on the table"
        on.click={rooms.open(face)}
      >
        "Open"
      </button>
      <button
        aria-label="Copy link to {face.name}"
        data-tip="For a friend to play"
        on.click={sharing.copy_link(face.name, face.layout)}
      >
        "Copy link"
      </button>
    </div>
    <div class="buttons">
      <button
        class="ghost icon"
        aria-label="Download {face.name}"
        data-tip="Download a picture"
        on.click={gallery.download(face)}
      >
        <Icon name={icons.download}/>
      </button>
      <button
        class="ghost icon"
        aria-label="Delete {face.name}"
        data-tip="Delete"
        on.click={gallery.delete(face)}
      >
        <Icon name={icons.trash_2}/>
      </button>
    </div>
  </li>
}

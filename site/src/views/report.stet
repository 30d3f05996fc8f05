// The card beside the table, which says who's sitting and how the gap stands.
import icons { Icon }
import ../commands { can_run, choose, run }
import ../guests
import ../hints
import ../likeness { Percent, star_marks, stars_for }
import ../saves
import ../session
import ../words { describe, describe_sent_back, describe_spoilers }
import ./save_face { SaveFace }

pub view Report() {
  <section class="report" aria-label="The gap">
    if session.subject is some(:sitter(sitter)) {
      <hgroup><h2>{sitter.title}</h2><p>{sitter.caption}</p></hgroup>
      <Likeness score={session.score} best={saves.progress.best_for(sitter)}/>
    } else if session.guest_record is some(record) {
      <hgroup><h2>{record.name}</h2><p>"A guest, found between things"</p></hgroup>
      <Likeness score={session.score} best={record.best}/>
    } else {
      <hgroup><h2>"Whoever turns up"</h2><p>"No target, and no score"</p></hgroup>
      <p class="advice">"Enclose any gap, and drag the eye into it to see who it is."</p>
    }
    <div class="standing">
      <p class="verdict" class.closed={session.verdict is :enclosed(_, _)} role="status">
        {describe(session.verdict, session.tabletop)}
      </p>
      if session.subject is not none { <Remarks/> }
    </div>
    <Actions/>
  </section>
}

// These are on the card, since a notice would lie over the table or the buttons.
view Remarks() {
  <div class="remarks" role="status">
    if hints.is_gold_outline_showing and hints.gold_outline is some(gold_outline) {
      <p>"The gold outline is a place for the {gold_outline.design.kind.name}."</p>
    }
    if describe_sent_back(session.sent_back, session.tabletop) is some(words) { <p>{words}</p> }
    if describe_spoilers(hints.spoiling_spares, session.tabletop) is some(words) {
      <p>{words}</p>
    }
  </div>
}

view Actions() {
  <div class="actions">
    <button
      class="whole"
      class.primary={session.portrait is none and can_run(:reverse_colors)}
      disabled={not can_run(:reverse_colors)}
      on.click={run(:reverse_colors)}
    >
      <Icon name={icons.contrast}/>
      if session.portrait is none { "Reverse the colors" } else { "Back to the objects" }
    </button>
    if session.portrait is none { <Aids/> } else { <Onward/> }
  </div>
}

view Aids() {
  <button
    data-tip="Closes small cracks"
    data-tip-keys="P"
    disabled={not can_run(:push_together)}
    on.click={run(:push_together)}
  >
    <Icon name={icons.shrink}/>"Push together"
  </button>
  if session.subject is not none {
    <div class="hints">
      <button disabled={not can_run(:hint)} on.click={run(:hint)}>
        <Icon name={icons.lightbulb}/>"Hint"
      </button>
      <button
        data-tip="Moves the outlined object into place"
        data-tip-keys="Shift+H"
        disabled={not can_run(:put_there)}
        on.click={run(:put_there)}
      >
        <Icon name={icons.locate_fixed}/>"Put it there"
      </button>
    </div>
  }
}

view Onward() {
  <SaveFace/>
  if session.subject is some(:sitter(sitter)) and sitter.next() is some(next) {
    <NextSitter on.press={choose(:sitter(next))}/>
  } else if guests.next is some(blueprint) {
    <NextSitter on.press={guests.visit(blueprint)}/>
  }
}

view NextSitter(on.press) {
  <button class="primary" on.click={on.press()}>
    "Next sitter"<Icon name={icons.arrow_right}/>
  </button>
}

view Likeness(score: Percent?, best: Percent?) {
  live stars = stars_for(score else 0)

  <div class="likeness">
    if score is some(percent) {
      <p><strong>"{percent}%"</strong>" likeness"</p>
    } else if best is some(percent) {
      <p>"Your best is {percent}%."</p>
    } else {
      <p>"Close the gap to score."</p>
    }
    <ol aria-label="{@stars} of 3 stars">
      for i, mark in star_marks key i {
        <li class.earned={i < @stars}><Icon name={icons.star}/>"{mark}%"</li>
      }
    </ol>
  </div>
}

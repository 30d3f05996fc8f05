// The card beside the table, which says who's sitting and how the gap stands.
import icons { Icon }
import ../likeness { Percent, star_marks, stars_for }
import ../session
import ../words { describe }

pub view Report() {
  <section class="report" aria-label="The gap">
    if session.sitter is some(sitter) {
      <hgroup><h2>{sitter.title}</h2><p>{sitter.caption}</p></hgroup>
      <Likeness score={session.score}/>
    }
    <p class="verdict" class.closed={session.verdict is :enclosed(_, _)} role="status">
      {describe(session.verdict, session.tabletop)}
    </p>
  </section>
}

view Likeness(score: Percent?) {
  live stars = stars_for(score else 0)

  <div class="likeness">
    if score is some(percent) {
      <p><strong>"{percent}%"</strong>" likeness"</p>
    } else {
      <p><strong>"–"</strong>" no score until the gap is closed"</p>
    }
    <ol aria-label="{@stars} of 3 stars">
      for i, mark in star_marks key i {
        <li class.earned={i < @stars}><Icon name={icons.star}/>"{mark}%"</li>
      }
    </ol>
  </div>
}

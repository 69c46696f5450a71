// The morning paper.
import ../rules/news
import ../season

pub view Gazette() {
  live stories = news.stories(season.game)
  live report = news.commission_report(season.game)

  <section class="gazette" aria-label="The Daily Lather" aria-live="polite">
    <h2>"The Daily Lather"</h2>
    if @report is some(report) {
      <article id="result"><h3>{report.headline}</h3><p>{report.detail}</p></article>
    } else if @stories.is_empty() {
      <h3>"A quiet night"</h3>
    }
    for story in @stories key story.headline {
      <article><h3>{story.headline}</h3><p>{story.detail}</p></article>
    }
    if season.game.ledger.last() is some(night) { <p id="trade">{news.trade_report(night)}</p> }
  </section>
}

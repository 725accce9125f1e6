import ./desk
import ./rules/standing { Standing }

// The totals are set out as a sum, so that anyone can see that no report has gone missing.
pub view Totals() {
  <dl class="totals">
    <div><dt>"Reports"</dt><dd>{desk.book.cases.size}</dd></div>
    for standing in Standing.all {
      <div class="part is-{standing.name}">
        <dt>{standing.label}</dt>
        <dd>{desk.piles.of(standing).size}</dd>
      </div>
    }
  </dl>
}

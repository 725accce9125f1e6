import ./rules/standing { Piles, Standing }

// The totals are set out as a sum, so that anyone can see that no report has gone missing.
pub view Totals(reports: Size, piles: Piles) {
  <dl class="totals">
    <div><dt>"Reports"</dt><dd>{reports}</dd></div>
    for standing in Standing.all {
      <div class="part is-{standing.name}">
        <dt>{standing.label}</dt>
        <dd>{piles.of(standing).size}</dd>
      </div>
    }
  </dl>
}

// A plan of the site and its neighbours, drawn round the centre of the site.
import extra/zoomable { Zoomable }
import ../desk
import ../dial { Dial, House }
import ../plotting { Scale }
import ../rules/compass { Place }
import ../rules/records { ActivityId, HomeId, RunId }

pub fn all_places() -> List<Place> {
  desk.book.homes.map((_, home) => home.place) + desk.book.activities.map((_, work) => work.place)
}

// The runs of each activity that each home has complained about.
fn links() -> Map<(HomeId, ActivityId), Set<RunId>> {
  var found = Map<(HomeId, ActivityId), Set<RunId>>()
  for case in desk.book.cases {
    if case.confirmed is some(id) and desk.book.runs.get(id) is some(run) {
      found.get_or_insert((case.report.home, run.activity), Set()).add(id)
    }
  }

  found
}

pub view SiteMap() {
  scale = Scale.fitting(all_places())

  <figure class="site-map">
    <Zoomable label="Site map">
      <svg
        viewBox="-200 -200 400 400"
        role="img"
        aria-label="Map of the site and the homes round it"
      >
        <Dial scale={scale}/>
        for pair, runs in links() key "{pair.0} {pair.1}" {
          home = scale.point(desk.book.home(pair.0).place)
          work = scale.point(desk.book.activity(pair.1).place)
          <line
            class="heard"
            x1={home.x}
            y1={home.y}
            x2={work.x}
            y2={work.y}
            stroke-width={min(runs.size, 8)}
          />
        }
        for id, home in desk.book.homes if has_unexplained(id) {
          at = scale.point(home.place)
          <circle class="halo" cx={at.x} cy={at.y} r="13"/>
        }
        <Landmarks scale={scale}/>
      </svg>
    </Zoomable>
    <figcaption>
      "A green line joins a home to work that it has heard, and thickens with each event. "
      "An orange ring marks a home that has an unexplained report."
    </figcaption>
  </figure>
}

fn has_unexplained(home: HomeId) -> Bool {
  desk.piles.unexplained.any(position => desk.book.cases[position].report.home == home)
}

pub view Landmarks(scale: Scale) {
  <g>
    for id, work in desk.book.activities key id {
      at = scale.point(work.place)
      <circle class="work" cx={at.x} cy={at.y} r="4.5"/>
      <text x={at.x} y={at.y + 12.0}>{work.name.cut(',').0}</text>
    }
    for id, home in desk.book.homes key id {
      at = scale.point(home.place)
      <House at={at}/>
      <text class="resident" x={at.x} y={at.y + 21.0}>{home.resident}</text>
    }
  </g>
}

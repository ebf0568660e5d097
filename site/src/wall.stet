// Shows why no agenda can elect a dinner, by putting its blockers on top of a wall, and the way
// through it.
import icons { Icon }
import ./changes
import ./dishes { Plate, Tag }
import ./door { Door }
import ./evening
import ./geometry { from_center }
import ./names { isolated }
import ./party { min_dinners }
import ./ranking { Dinner }
import ./scrolling { is_by_keyboard }
import ./search { Blockade }
import ./voting { hold_vote }
import ./way { Way }
import ./wording { describe_blockade, describe_movers, describe_wins, listed }

const width = 640.0
const plate_spacing = 102.0

pub view Wall(blockade: Blockade, favorite: Dinner, way: Way?) {
  // The trapped dinners stand back from a door, so that they don't hide it.
  setback = if way is none { 0 } else { 60 }

  <hgroup>
    <h2 id="answer" tabindex="-1">"No agenda can crown {isolated(favorite)}"</h2>
    <p role="status">"It's blocked by {listed(blockade.blockers.map(isolated))}."</p>
  </hgroup>
  if way is some(found) {
    <WayThrough way={found}/>
  } else {
    <p class="no-way">
      "There's no way through. {isolated(favorite)} can't win on this menu, whoever's in the room "
      "and whatever the tie order."
    </p>
  }
  <svg viewBox="0 0 {width} {320 + setback}" aria-hidden="true">
    <pattern id="bricks" width="64" height="52" y="112" patternUnits="userSpaceOnUse">
      <rect class="brick" width="64" height="52"/>
      <path class="mortar" d="M0 1H64M0 27H64M16 1V27M48 27V52"/>
    </pattern>
    <rect y="112" width={width} height="170" fill="url(#bricks)"/>
    <rect class="coping" y="106" width={width} height="14"/>
    <rect class="grass" y="268" width={width} height={52 + setback}/>
    if way is not none {
      <g transform="translate({width / 2.0} 266) scale(1.7)">
        <path class="light-beam" d="M-21 0H21L85 68H-85Z"/>
        <Door/>
      </g>
    }
    <g class="blockers"><PlateRow dinners={blockade.blockers} y={64}/></g>
    <g class="trapped"><PlateRow dinners={blockade.trapped.reversed()} y={252 + setback}/></g>
  </svg>
  <p class="reason">{describe_blockade(blockade, favorite)}</p>
  <ul class="evidence">
    for blocker in blockade.blockers {
      votes = blockade.trapped.reversed().map(dinner => hold_vote(evening.party, blocker, dinner))
      <li><Tag dinner={blocker}/> " " <span class="wins">{describe_wins(votes)}</span></li>
    }
  </ul>
  <div class="row">
    <button on.click={evening.arrange_agenda(blockade.blockers + blockade.trapped)}>
      "Try an order anyway"
    </button>
    if blockade.trapped.size >= min_dinners {
      <button on.click={remove_dinners(blockade.blockers)}>"Take the blockers off the menu"</button>
    }
  </div>
}

pub view WayThrough(way: Way) {
  <div class="way">
    <header>
      <h3>"The way through"</h3>
      <button class="primary" on.click={changes.open_way(is_by_keyboard(event))}>
        <Icon name={icons.door_open}/>"Open the way"
      </button>
    </header>
    <p>
      "{describe_movers(way)} "
      if way.has_new_tie_order { "The tie order becomes:" } else { "The tie order stays." }
    </p>
    if way.has_new_tie_order {
      <ol aria-label="The new tie order">
        for dinner in way.opened.tie_order { <li><Tag dinner={dinner}/></li> }
      </ol>
    }
  </div>
}

view PlateRow(dinners: List<Dinner>, y: Int) {
  for i, dinner in dinners key dinner {
    x = width / 2.0 + from_center(i, dinners.size) * plate_spacing
    <g transform="translate({x} {y})"><Plate dinner={dinner}/></g>
  }
}

fn remove_dinners(dinners: [Dinner]) { changes.set_party(evening.party.without_dinners(dinners)) }

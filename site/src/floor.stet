// The room where the votes are held. Things move between scenes by CSS transitions.
import browser
import unicode
import ./dishes { DrawnMark, Plate, color_of }
import ./door { Door }
import ./evening
import ./floor_layout {
  Camp, FriendSpot, PlateSpot, Staging, floor_height, floor_width, hall_height, name_width,
  rug_width,
}
import ./names { isolated }
import ./party { Friend, color_count }
import ./people { Mood, Person, mood_at }
import ./ranking { Dinner }
import ./wording { ordinal }

pub view Floor(staging: Staging, can_pick: Bool = false) {
  live has_hall = evening.party.is_anyone_out()
  live height = if @has_hall { floor_height + hall_height } else { floor_height }

  <svg
    viewBox="0 0 {floor_width} {@height}"
    role="img"
    aria-label="The friends on the voting floor"
  >
    <Room/>
    if @has_hall { <Hall/> }
    for camp in staging.camps { <CampSite camp={camp}/> }
    // The plates keep one order, since an element that's moved in the document loses its
    // transition.
    plates = staging.plates.sorted_by(spot => color_of(spot.dinner))
    for spot in plates key evening.party.id_of(spot.dinner) {
      <ServedPlate spot={spot} can_pick={can_pick}/>
    }
    for i, friend in evening.party.friends key i {
      <Voter friend={friend} number={i} spot={staging.friends[i]} winner={staging.winner}/>
    }
    if staging.winner is some(winner) { <Crowning winner={winner}/> }
  </svg>
}

view Room() {
  <rect class="wall" width={floor_width} height="142"/>
  <rect class="boards" y="142" width={floor_width} height="238"/>
  for y in 142..380 by 34 { <path class="seam" d="M0 {y}H{floor_width}"/> }
  for i in 0..20 {
    <path class="bunting dish-{i % color_count}" d="M{i * 32 + 3} 0h26l-13 15Z"/>
  }
  <pattern id="gingham" width="16" height="16" y="108" patternUnits="userSpaceOnUse">
    <rect width="16" height="16" fill="#fff6ec"/>
    <rect class="check" width="8" height="16"/>
    <rect class="check" width="16" height="8"/>
  </pattern>
  <rect x="12" y="108" width={floor_width - 24.0} height="36" rx="6" fill="url(#gingham)"/>
}

view Hall() {
  <g class="hall" transform="translate(0 {floor_height})">
    <rect class="tiles" width={floor_width} height={hall_height}/>
    <rect class="wall" width={floor_width} height="12"/>
    <g transform="translate(42 82)"><Door/></g>
  </g>
}

view CampSite(camp: Camp) {
  <g
    class="camp {camp.side.name} dish-{color_of(camp.dinner)}"
    transform="translate({camp.side.x} 0)"
  >
    <rect class="rug" x={-rug_width / 2.0} y="154" width={rug_width} height="216" rx="22"/>
    if camp.count is some(count) {
      <g
        class="count"
        class.won={camp.has_won}
        transform="translate({camp.side.outward * 92.0} 66)"
      >
        <circle r="29"/>
        <text y="12">"{count}"</text>
      </g>
    }
  </g>
}

// A click here is only a shortcut. The plates in the pool are the ones that the keyboard reaches.
view ServedPlate(spot: PlateSpot, can_pick: Bool) {
  <g
    class="served"
    class.beaten={spot.is_beaten}
    class.pickable={can_pick}
    role="presentation"
    on.click={if can_pick { evening.pick(spot.dinner) }}
    style.transform="translate({spot.at.x}px, {spot.at.y}px) scale({spot.scale})"
  >
    <Plate dinner={spot.dinner}/>
  </g>
}

// A voter's sign shows their vote, or at the end, where they ranked the winner. A friend who's out
// has no sign.
view Voter(friend: Friend, number: Int, spot: FriendSpot, winner: Dinner?) {
  var is_walking = false
  live destination = spot.at
  live winners_place = if not friend.is_out and winner is some(dinner) {
    friend.ranking.find(dinner)
  } else {
    none
  }

  live mood: Mood = @winners_place.map(place => mood_at(place, friend.ranking.size)) else :pleased

  task walk {
    restart on @destination

    @is_walking = true
    await sleep(1.8s)
    @is_walking = false
  }

  <g
    class="voter"
    class.out={friend.is_out}
    style.transform="translate({spot.at.x}px, {spot.at.y}px) scale({spot.scale})"
    style.transition-delay="{200 + number * 30}ms"
  >
    <ellipse class="shadow" cy="21" rx="13" ry="3.5"/>
    if spot.choice is some(dinner) {
      <Sign class="dish-{color_of(dinner)}"><DrawnMark dinner={dinner}/></Sign>
    }
    if @winners_place is some(place) { <Sign class="wordy">{ordinal(place + 1)}</Sign> }
    <Person name={friend.name} mood={@mood} is_walking={@is_walking}/>
    <VoterName key={friend.name} name={unicode.truncate(friend.name, 9)}/>
  </g>
}

// A name that would reach its neighbor's is squeezed. Its width is measured, since that depends on
// its letters, the device's fonts and the window.
view VoterName(name: Text) {
  var width = 0.0

  // Even WWWW fits between two neighbors.
  live is_short = name.size <= 4 and name.bytes.all(byte => byte < 128)

  fn measure(text: Element) {
    observer = ResizeObserver(changes => {
      for change in changes { @width = change.content_rect.width }
    })

    observer.observe(text)
  }

  <text
    class="voter-name"
    class.measured={not @is_short}
    y="35"
    transform="scale({name_width / max(@width, name_width)} 1)"
    on.mount={if not @is_short { measure(element) }}
  >
    {name}
  </text>
}

view Sign(children: view(), ...g) {
  <g class="sign" ...>
    <path d="M9 4L23-10"/>
    <circle cx="30" cy="-17" r="17"/>
    <text x="30" y="-17" dominant-baseline="central">children()</text>
  </g>
}

view Crowning(winner: Dinner) {
  <text class="legend" x={floor_width / 2.0} y="374">
    "The signs show where each friend ranked {isolated(winner)}."
  </text>

  // A drawing of its own keeps the confetti out of the hall.
  <svg width={floor_width} height={floor_height}>
    for i in 0..42 {
      <rect
        class="confetti dish-{i % color_count}"
        x={i * 15 + 6}
        y="-14"
        width="7"
        height="11"
        style.animation-delay="{500 + i * 577 % 1500}ms"
      />
    }
  </svg>
  <g transform="translate({floor_width / 2.0} 44)">
    <path class="crown" d="M-24 0L-30-30L-13-16L0-36L13-16L30-30L24 0Z"/>
  </g>
}

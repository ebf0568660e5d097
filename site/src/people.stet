// The little voters. Each is drawn around the origin of an SVG drawing.

pub table Mood | mouth: Literal {
  delighted    | "M-5-15Q0-7 5-15Z"
  pleased      | "M-4-14Q0-10.5 4-14Q0-11.5-4-14"
  resigned     | "M-3.5-13H3.5"
  glum         | "M-4-11.5Q0-16 4-11.5Q0-15-4-11.5"
}

// How a friend feels about the dinner at this place in their ranking, where 0 is the top.
pub fn mood_at(place: Int, dinner_count: Int) -> Mood {
  if place == 0 { return :delighted }
  if place == dinner_count - 1 { return :glum }
  if place < dinner_count / 2 { :pleased } else { :resigned }
}

expect List.filled_by(5, place => mood_at(place, 5))
  == [:delighted, :pleased, :resigned, :resigned, :glum]

table Hair | outline: Literal {
  fringe   | "M-12-19C-15-38 15-38 12-19Q8-27 0-26Q-8-27-12-19"
  bob      | "M-14-10C-20-41 20-41 14-10H10Q12-22 4-27Q-12-24-10-10Z"
  bun      | "M-12-20Q-12-30-4-32A5.5 5.5 0 1 1 4-32Q12-30 12-20Q5-24 0-28Q-5-24-12-20"
  spikes   | "M-12-20L-13-31L-7-30L-4-37L1-32L7-36L8-30L13-30L12-20Q0-31-12-20"
}

// A friend's looks come from their name, so they stay the same when others come and go.
fn looks_of(name: Str) -> Int { name.bytes.sum(byte => Int(byte)) }

pub view Person(name: Text, mood: Mood = :pleased, is_walking: Bool = false) {
  live looks = looks_of(name)

  <g class="person {mood.name} shirt-{@looks % 7} skin-{@looks % 5}" class.walking={is_walking}>
    <path class="leg" d="M-4 10V19"/>
    <path class="leg back" d="M4 10V19"/>
    <path class="shirt" d="M-11 12C-13-15 13-15 11 12Z"/>
    <circle class="face" cy="-19" r="12"/>
    <path class="hair" d={Hair.all[@looks % Hair.all.size].outline}/>
    <path class="eyes" d="M-4.5-20v1M4.5-20v1"/>
    <path class="mouth" d={mood.mouth}/>
  </g>
}

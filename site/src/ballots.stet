// A card for each friend, on which their ranking can be read and changed.
import icons { Icon }
import unicode
import ./changes
import ./dinner_list { DinnerList }
import ./evening
import ./name_fields { FriendName }
import ./party { Friend, max_friends }
import ./people { Person }
import ./playback
import ./samples { friend_names }
import ./wording { describe_room }

// A card has to follow its friend, or what's begun on it would end on someone else. So its key is
// the friend's name, or after a rename, the key that it had before.
var card_keys = Map<Text, Text>()

fn card_key(name: Str) -> Text { @card_keys.get(name) else name }

// The names swap keys, so that no two cards ever have the same one.
fn keep_card(name: Str, new_name: Str) {
  (kept, spare) = (card_key(name), card_key(new_name))
  @card_keys[new_name] = kept
  @card_keys[name] = spare
}

pub view Ballots() {
  live is_full = evening.party.friends.size == max_friends

  <section class="panel" tabindex="-1">
    <hgroup>
      <h2>"Everyone's rankings"</h2>
      <p>"Favorites are at the top. Drag a dinner up or down, and watch the arrows turn."</p>
      <p class="head-count" role="status">
        if evening.party.is_anyone_out() { {describe_room(evening.party)} }
      </p>
    </hgroup>
    <div class="ballots">
      for i, friend in evening.party.friends key card_key(friend.name) {
        <Ballot friend={friend} index={i}/>
      }
      <button class="plain invite" disabled={@is_full} on.click={invite_friend()}>
        <Icon name={icons.user_plus}/>
        if not @is_full {
          "Add a friend"
        } else if evening.party.is_anyone_out() {
          "The party is full"
        } else {
          "The room is full"
        }
      </button>
    </div>
  </section>
}

view Ballot(friend: Friend, index: Int) {
  <div class="ballot" class.out={friend.is_out}>
    if friend.is_out { <small class="out-mark">"Out of the room"</small> }
    <div class="owner">
      <svg viewBox="-18 -42 36 46" aria-hidden="true"><Person name={friend.name}/></svg>
      <FriendName name={friend.name} index={index} on.rename={rename_friend(index, value)}/>
      <button
        id="send-home-{index}"
        class="ghost icon small"
        aria-label="Send {friend.name} home"
        disabled={evening.party.is_last_in_room(index)}
        on.click={send_home(index)}
      >
        <Icon name={icons.x}/>
      </button>
    </div>
    <DinnerList
      dinners={friend.ranking}
      label="{friend.name}'s ranking"
      flow={:down}
      vote={if friend.is_out { none } else { playback.current_vote }}
      on.reorder={changes.change_party(party => party.set_ranking(index, value))}
    />
    <DoorButton friend={friend} index={index}/>
  </div>
}

// It has words, and is at the far end of the card from the cross that sends a friend home.
view DoorButton(friend: Friend, index: Int) {
  <button
    class="small door-button"
    aria-label="Let {friend.name} {if friend.is_out { "come back" } else { "step out" }}"
    disabled={evening.party.is_last_in_room(index)}
    on.click={changes.change_party(party => party.set_out(index, not friend.is_out))}
  >
    <Icon name={icons.door_open}/>
    if friend.is_out { "Come back" } else { "Step out" }
  </button>
}

fn invite_friend() {
  taken = evening.party.friends.map(friend => unicode.name_key(friend.name))
  name = friend_names.first_where(it => not taken.has(unicode.name_key(it)))
    else panic("there are fewer names than friends")
  changes.change_party(party => party.add_friend(name))
  Window.focus("friend-{taken.size}")
}

fn send_home(index: Int) {
  changes.change_party(party => party.remove_friend(index))
  last = evening.party.friends.size - 1
  var next = min(index, last)

  // That friend's button is disabled, and so can't take the focus.
  if last > 0 and evening.party.is_last_in_room(next) {
    next += if next < last { 1 } else { -1 }
  }

  Window.focus("send-home-{next}")
}

fn rename_friend(index: Int, name: Str) {
  keep_card(evening.party.friends[index].name, name)
  changes.change_party(party => party.rename_friend(index, name))
}

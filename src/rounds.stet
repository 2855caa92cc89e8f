// A round's later rounds. Any closed round can be asked again, so they may branch.
import ./state { Questions, Seats, is_called_off }

// For secrecy.stet to be proved, these functions aren't given the answers.
pub fn later_ids(saved: Questions, seats: Seats, round_id: Str) -> List<Text> {
  claim every id: Text { result.has(id) == is_later_round(saved, seats, id, round_id) }

  round = saved.get(round_id) else return []
  asked_from(saved, round_id).filter(id => {
    saved.get(id) is some(later)
      and later.wording.has_same_subject(round.wording)
      and not is_called_off(saved, seats, id)
  })
}

// Returns the later round that was drafted last, since an id sorts after earlier ones.
pub fn newest_id(saved: Questions, seats: Seats, round_id: Str) -> Text? {
  claim (result is none) == every id: Text { not is_later_round(saved, seats, id, round_id) }
  claim if result is some(id) { is_later_round(saved, seats, id, round_id) }

  later_ids(saved, seats, round_id).max()
}

// A round's last round had closed before it was drafted, so this never comes to one twice.
fn asked_from(saved: Questions, round_id: Str) -> List<Text> {
  var found = next_ids(saved, round_id), done = 0
  while done < found.size {
    found.append(next_ids(saved, found[done]))
    done += 1
  }

  found
}

fn next_ids(saved: Questions, round_id: Str) -> List<Text> {
  saved.all_with_key(it => it.earlier_id, round_id).keys()
}

// ## What the claims above mean

// Whether it was asked again from that round, directly or through others, has its volcano and
// title, and wasn't called off.
pub spec fn is_later_round(saved: Questions, seats: Seats, id: Text, round_id: Text) -> Bool {
  later = saved.row(id) else return false
  round = saved.row(round_id) else return false
  (any between: Size { is_asked_from(saved, id, round_id, between) })
    and later.wording.volcano == round.wording.volcano
    and later.wording.title == round.wording.title
    and not is_called_off(saved, seats, id)
}

// Whether its "Last round" links lead to that round, with this many others between them.
spec fn is_asked_from(saved: Questions, id: Text, round_id: Text, between: Size) -> Bool {
  last_id = saved.row(id)?.earlier_id else return false
  if between == 0 {
    last_id == round_id
  } else {
    is_asked_from(saved, last_id, round_id, between - 1)
  }
}

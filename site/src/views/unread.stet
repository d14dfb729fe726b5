// The message that something saved couldn't be read.

pub view Unread(set_aside: [Int]) {
  <p class="unread alert warning" role="status">{message(set_aside)}</p>
}

fn message(set_aside: [Int]) -> Text {
  opening = "Something that was saved in this browser couldn't be read."
  names = set_aside.map(number => "No. {number}")
  last = names.last() else return opening
  if names.size == 1 { return "{opening} The game for {last} was set aside." }
  "{opening} The games for {names[..names.size - 1].join(", ")} and {last} were set aside."
}

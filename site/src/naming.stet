// Draws people's names, so that none can change the order of the words and figures around it.
import locale
import ../../src/players { Player }
import ../../src/signatures { Signed }
import ./wording

pub view Name(name: Str) { <bdi>{contained(name)}</bdi> }

pub view PlayerName(player: Player) {
  <Name name={player.name}/>
  if player.is_you { " (you)" }
}

// As in "Ann, Bo, and Cy".
pub view Names(names: List<Text>) {
  live between = locale.list(names.map(_ => Text("|"))).split('|').list().map(part => Text(part))

  for i, words in @between key i {
    {words}
    if names.get(i) is some(name) { <Name name={name}/> }
  }
}

// As in "by Ann, Mar 1, 2027, 9:30 PM". A question's own screen leaves out the year.
pub view By(signed: Signed, has_year: Bool = true) {
  live when = if has_year { locale.date_time(signed.at) } else { wording.day_and_time(signed.at) }

  "by " <Name name={signed.lead_name}/> ", {@when}"
}

// A name could get out of a `bdi` by ending its isolation or its paragraph. So this leaves out the
// characters that begin or end a run in one direction, and has a space for a paragraph's end.
fn contained(name: Str) -> Text {
  var kept = ""
  for character in name.chars {
    match character {
      '\u{202A}'..='\u{202E}' | '\u{2066}'..='\u{2069}' => {}
      '\n' | '\r' | '\u{1C}'..='\u{1E}' | '\u{85}' | '\u{2029}' => kept.push(' ')
      else => kept.push_char(character)
    }
  }

  kept
}

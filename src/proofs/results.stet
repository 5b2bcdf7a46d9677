// The lemma for results.stet.
part of results

proof fn line_is_true(db: State, user_id: Text, sheet: Sheet) {
  require questions.is_true_sheet(db, sheet)
  require every entry in sheet.entries { entry.player.is_you == (entry.player.id == user_id) }
  claim if result_line(sheet) returns line { is_true_line(db, user_id, line) }

  questions.has_an_entry(db, sheet, user_id)
}

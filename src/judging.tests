// Who may record a reading, call a question off or finish a season.
import server/scenarios
import ./main { play }
import ./people { id_of }
import ./readings { scrap }
import ./standings { places, two_rounds }

test "a player who is made a lead can't call off the question that they skipped" with scenarios {
  play(() => {
    (admin, _, _, cy) = two_rounds()
    admin.send(Server.people.set_role(id_of(admin, "Cy"), :lead))
    _ = scrap(cy, 2) catch _ {}
    expect places(admin) == ["1 Ann 14", "2 Cy 25", "3 Bo 40"]
  })
}

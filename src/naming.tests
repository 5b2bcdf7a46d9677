// Nobody can choose a name that a colleague has.
import calls { Edit }
import server/scenarios { TestClient }
import ./account { UserName }
import ./main { play }
import ./seasons { finish_first }
import ./standings { places, two_rounds }

fn rename(user: TestClient, name: UserName) {
  was = user.send(Server.account.my_name())
  _ = user.send(Server.account.rename(Edit<UserName>.of(was, name)))
}

test "a finished season can't be made to list one name twice" with scenarios {
  play(() => {
    (admin, _, bo, _) = two_rounds()
    finish_first(admin)
    _ = rename(bo, "Cy") catch _ {}
    expect places(admin, season: 1) == ["1 Ann 14", "2 Cy 25", "3 Bo 40"]
  })
}

import test_tabs { css }
import server/scenarios { anonymous }
import ./main { play }
import ./helpers/samples { picture }
import ./helpers/scenes { nothing_picked }
import ./helpers/users { joined }

with scenarios

test "an actor adds a headshot, which the director sees, and removes it" with test_tabs {
  play(() => {
    agency = nothing_picked()
    tab = agency.actor("Samia").open_tab("/profile")
    tab.add_file("me.png", "image/png", picture().bytes)
    tab.type(css("input[type=file]"), "me.png")
    expect tab.count(css(".headshot img")) == 1

    board = agency.open_board()
    source = board.attribute(css(".candidate img"), "src") else ""
    expect source.starts_with("/photos/{agency.id_of("Samia")}?")
    expect agency.director.get(source).status() == 200
    tab.click("Remove")
    expect tab.count(css(".headshot img")) == 0 and agency.director.get(source).status() == 404
  })
}

test "a headshot has to be a picture, and no other actor can fetch it" {
  play(() => {
    mona = joined("Mona")
    script = calls.Upload { ..picture(), bytes: Text("<script>").into_bytes() }
    expect mona.send(Server.photos.replace(script)) fails e
      and e.message.starts_with("Choose a JPEG")

    mona.send(Server.photos.replace(picture()))
    address = "/photos/{mona.send(Server.photos.mine())?.actor_id else ""}"
    expect [mona, joined("Laila"), anonymous()].map(it => it.get(address).status())
      == [200, 404, 401]
  })
}

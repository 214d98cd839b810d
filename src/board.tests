import test_tabs { css }
import server/scenarios { becomes_true, wait }
import ./account { signed_in }
import ./depot { at_depot }
import ./main { play }

with scenarios

test "a new depot says how to begin" with test_tabs {
  play(() => {
    expect signed_in("admin").open_tab("/").is_visible("invite a clerk and the drivers")
  })
}

test "the board follows a van out of the yard, and says when it's overdue" with test_tabs {
  at_depot(depot => {
    tab = depot.bola.open_tab("/")
    expect tab.texts(css(".lane-yard h3")) == ["Ikeja", "Yaba"]
    _ = depot.loaded_day_of(:musa)
    expect becomes_true(15s, () => tab.texts(css(".lane-road h3")) == ["Ikeja"])
    expect tab.texts(css(".lane-yard h3")) == ["Yaba"]
    expect tab.texts(css(".lane-road dd")) == ["50", "₦505,000"]
    expect tab.texts(css(".stats dd")) == ["0 vans", "₦505,000", "₦0", "₦0"]
    expect tab.texts(css(".lane-road .van > p")) == ["Musa"]

    tab.close()
    wait(24h)
    expect depot.bola.open_tab("/").texts(css(".lane-road .van > p")) == ["Musa · since Mon 1 Mar"]
  })
}

test "a driver's first screen has their own day, and nobody else's" with test_tabs {
  at_depot(depot => {
    _ = depot.loaded_day_of(:musa)
    phone = depot.musa.open_tab("/")
    expect phone.texts(css(".own-day dd")) == ["50", "₦505,000"]
      and phone.is_visible("Enter sales: Ikeja")
    other = depot.emeka.open_tab("/")
    expect other.is_visible("You have no day open, so you're free to load.")
    expect not other.screen().contains("Ikeja")
  })
}

test "a driver with many days behind them still sees the open one, and then the latest"
    with test_tabs {
  at_depot(depot => {
    for _ in 0..6 {
      _ = depot.cleared_day_of(:musa)
      wait(24h)
    }

    _ = depot.loaded_day_of(:musa)
    phone = depot.musa.open_tab("/")
    expect phone.is_visible("Loaded Sun 7 Mar")
    expect phone.texts(css(".list a"))
      == ["Sat 6 Mar", "Fri 5 Mar", "Thu 4 Mar", "Wed 3 Mar", "Tue 2 Mar"]
  })
}

test "vans that wait for the viewer come first, and those out of service last" with test_tabs {
  at_depot(depot => {
    apapa = VanDetails { name: "Apapa", plate: "APP-1", is_in_service: false }
    for van in [apapa, VanDetails { name: "Ojota", plate: "OJT-2" }] {
      _ = depot.bola.send(Server.vans.add(van))
    }

    _ = depot.short_day_of(:musa)
    depot.malt_day_of(:emeka).count(cash: 90_000, transfers: 0)
    (desk, yard) = (depot.bola.open_tab("/"), depot.ngozi.open_tab("/"))
    clearing = css("[aria-label='Being cleared'] :is(h3, .stage)")
    expect desk.texts(clearing) == ["Yaba", "Ready to clear", "Ikeja", "Needs an answer"]
    expect yard.texts(clearing) == ["Ikeja", "Needs an answer", "Yaba", "Ready to clear"]
    expect desk.texts(css(".stats dd"))[0] == "1 van"
    expect yard.texts(css(".stats dd"))[0] == "0 vans"

    for tab in [copy desk, copy yard] {
      expect tab.texts(css("[aria-label='In the yard'] .van :is(h3, .badge)"))
        == ["Ojota", "Free to load", "Apapa", "Out of service"]
    }

    loading = css("a[href$='/load']")
    expect desk.count(loading) == 0
    expect yard.texts(loading) == ["Load"] and yard.is_visible("Load Ojota")
  })
}

import test_tabs { open_tab }
import server/scenarios
import ./main { play }

test "a visitor is told that there are no basic words yet" with scenarios, test_tabs {
  play(() => {
    expect open_tab("/").is_visible("The chief editor hasn't listed any basic words yet.")
  })
}

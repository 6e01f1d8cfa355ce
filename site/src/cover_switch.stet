// Covering the chef's scores, since they watch an open tasting with students looking over their
// shoulder.
import router
import ../../src/scoring { Sheet }

// However the chef arrives, their scores are covered if the tasting may be open.
pub helper score_cover(sheet: Sheet) {
  // Back and Forward first draw a tasting as it was left, and it may have opened since.
  var may_be_open = sheet.stage is :open or router.arrival is :back_forward
  var chosen: Bool? = none
  var is_away = false

  pub live is_on = sheet.is_chef and (@chosen else @may_be_open)

  pub fn toggle() { @chosen = not @is_on }

  task check_stage {
    run while @may_be_open and sheet.stage is :preparing and not @is_away

    loop {
      fresh = await Server.scoring.sheet(sheet.id) catch _ {
        await sleep(1s)
        continue
      }

      @may_be_open = fresh.stage != :preparing
      return
    }
  }

  // A browser may keep the whole page while the chef is at another, and show it again on Back.
  task cover_while_away {
    loop {
      await Window.wait_for(["pagehide"])
      (@is_away, @may_be_open, @chosen) = (true, true, none)
      await Window.wait_for(["pageshow"])
      @is_away = false
    }
  }
}

// Back would put the switch as it was left if it were tied to a var, or had an on.change.
pub view CoverSwitch(cover: score_cover) {
  <label class="end">
    <input
      type="checkbox"
      role="switch"
      autocomplete="off"
      data-never-store=""
      checked={cover.is_on}
      on.click={cover.toggle()}
    />
    "Cover my scores"
  </label>
}

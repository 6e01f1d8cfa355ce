// Covering the chef's scores, since they watch an open tasting with students looking over their
// shoulder.
import router
import ../../src/scoring { Sheet }

// However the chef arrives, their scores are covered if the tasting may be open.
pub helper score_cover(sheet: Sheet) {
  // Back and Forward first draw a tasting as it was left, and it may have opened since.
  var may_be_open = sheet.stage is :open or router.arrival is :back_forward

  // Where the chef has put the switch, or none if they haven't pressed it since they arrived.
  var switched_to: Bool? = none

  // True while the chef is at another page, and the browser is keeping this one to show on Back.
  var is_page_put_away = false

  pub live is_on = sheet.is_chef and (@switched_to else @may_be_open)

  pub fn toggle() { @switched_to = not @is_on }

  // Asks whether a tasting that's drawn as being prepared still is. That waits until the page is
  // back, since an earlier answer could be out of date by then.
  task check_stage {
    run while @may_be_open and sheet.stage is :preparing and not @is_page_put_away

    loop {
      fresh = await Server.scoring.sheet(sheet.id) catch _ {
        await sleep(1s)
        continue
      }

      @may_be_open = fresh.stage != :preparing
      return
    }
  }

  // A page that the browser kept comes back just as it was left, so it's covered as it goes.
  task cover_while_away {
    loop {
      await Window.wait_for(["pagehide"])
      (@is_page_put_away, @may_be_open, @switched_to) = (true, true, none)
      await Window.wait_for(["pageshow"])
      @is_page_put_away = false
    }
  }
}

// Nothing may put the switch back as it was left, after a reload or Back. Stet would if it were
// tied to a var or had an on.change, and `data-never-store` keeps it from being saved on the
// device. A browser also restores checkboxes by itself, unless they have `autocomplete="off"`.
pub view CoverSwitch(cover: score_cover) {
  <label class="end">
    <input
      type="checkbox"
      role="switch"
      autocomplete="off"
      data-never-store=""
      checked={cover.is_on}
      on.click={cover.toggle()}
    />
    "Cover my scores"
  </label>
}

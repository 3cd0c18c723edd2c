// A supervisor withdraws a driver who has to leave.
import calls
import icons { Icon }
import widgets/dialog
import ../../src/duel { Note }
import ../../src/withdrawals

pub view WithdrawButton(rodeo_id: Text) {
  var is_open = false

  <button class="ghost" on.click={@is_open = true}>
    <Icon name={icons.user_minus}/>"Withdraw a driver"
  </button>
  if @is_open {
    <dialog.Dialog aria-label="Withdrawal" on.close={@is_open = false}>
      <WithdrawalForm rodeo_id={rodeo_id} on.close={@is_open = false}/>
    </dialog.Dialog>
  }
}

view WithdrawalForm(rodeo_id: Text, on.close) {
  live loaded = Server.withdrawals.candidates(rodeo_id)
  live drivers = @loaded else []

  fn withdraw(driver_id: Text, note: Note) {
    driver = @drivers.first_where(it => it.id == driver_id)
      else fail calls.invalid("Choose a driver.", field: "driver_id")
    if await dialog.confirm(
      "Withdraw {driver.name}?",
      detail: "This can't be undone.",
      accept: "Withdraw them",
      is_destructive: true,
    ) {
      await Server.withdrawals.withdraw(rodeo_id, driver_id, note)
      await on.close()
    }
  }

  <h2>"Withdraw a driver"</h2>
  <p>"Each run that they have left in this rodeo is recorded as “Did not finish”."</p>
  <form on.submit={await withdraw(form)}>
    <div>
      <label>
        "Who is leaving?"
        <select name="driver_id" value="">
          <option value="">"Choose…"</option>
          for driver in @drivers { <option value={driver.id}>{driver.name}</option> }
        </select>
      </label>
    </div>
    <div><label>"Why?" <textarea name="note"></textarea></label></div>
    <small class="muted">"Everyone can read this."</small>
    <div class="row">
      <button class="primary">"Withdraw"</button>
      <button type="button" on.click={on.close()}>"Cancel"</button>
    </div>
  </form>
}

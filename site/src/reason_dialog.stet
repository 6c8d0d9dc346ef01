// Asks why a round should end.
import widgets/dialog
import ../../src/round { Reason }

pub view ReasonDialog(title: Str, detail: Str, accept: Str, on.send: Reason, on.close) {
  <dialog.Dialog aria-label={title} on.close={on.close()}>
    <form on.submit={await on.send(form)}>
      <h2>{title}</h2>
      <p class="muted">{detail}</p>
      <div>
        <label>
          "Your reason, for every author to read"
          <textarea name="value" rows="3" autofocus></textarea>
        </label>
      </div>
      <footer>
        <button type="button" on.click={on.close()}>"Cancel"</button>
        <button class="primary">{accept}</button>
      </footer>
    </form>
  </dialog.Dialog>
}

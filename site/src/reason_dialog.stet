import widgets/dialog
import ../../src/order { Reason }

// Asks a purchaser why they're doing something that a supplier won't like.
pub view ReasonDialog(title: Str, detail: Str, accept: Str, on.accept: Reason, on.close) {
  fn send(reason: Reason) {
    await on.accept(reason)
    await on.close()
  }

  <dialog.Dialog aria-label={title} on.close={on.close()}>
    <form on.submit={await send(form)}>
      <h2>{title}</h2>
      <p class="muted">{detail}</p>
      <div>
        <label>"Reason" <textarea name="reason" rows="3" required autofocus></textarea></label>
      </div>
      <footer>
        <button type="button" on.click={on.close()}>"Go back"</button>
        <button class="danger">{accept}</button>
      </footer>
    </form>
  </dialog.Dialog>
}

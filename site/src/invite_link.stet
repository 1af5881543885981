// The link that a host sends to their friends.
import browser { window }
import widgets/dialog
import ../../src/seats
import ./copy_button { CopyButton }

pub view InviteLink(id: Text, code: Text) {
  var origin = ""
  live link: Text = "{@origin}/join/{code}"

  task find_origin { @origin = window.origin }

  action renew() {
    skip if running

    detail = "The old one will stop working. Everyone who has sat down stays."
    if await dialog.confirm("Replace the link?", detail, accept: "Replace it") {
      await Server.seats.renew_link(id)
    }
  }

  <label>"Invitation link" <input readonly value={@link}/></label>
  <div class="row">
    <CopyButton label="Copy link" text={@link}/>
    <button class="ghost" on.click={renew()}>"Replace link"</button>
  </div>
}

// One dinner, as its host and its diners see it.
import locale
import ../../src/dinners { Overview }
import ./dinner_forms { TermsEditor }
import ./layout { Shell }
import ./wording { dollars }

view DinnerScreen(id: Text) at "/dinners/{id}" in Shell {
  live overview = await Server.dinners.one(id)

  <title>{@overview.terms.title}</title>
  <DinnerHeader overview={@overview}/>
}

view DinnerHeader(overview: Overview) {
  var is_editing = false
  live terms = overview.terms

  <header>
    <hgroup>
      <h1>{@terms.title}</h1>
      <p>
        "{overview.restaurant.name} · {locale.date(@terms.day)} · {dollars(@terms.budget)} budget"
      </p>
    </hgroup>
    if overview.is_host {
      <button class="ghost" on.click={@is_editing = true}>"Edit dinner"</button>
    }
  </header>
  if @is_editing {
    <TermsEditor overview={overview} on.close={@is_editing = false}/>
  }
}

// The committee's limit on how far a hearing can be continued.
import ../desk
import ../rules/notices { Days }

fn save(days: Days) {
  _ = await desk.change("Limit saved.", (edit register, _) => {
    register.longest_continuance = days
  })
}

pub view ContinuanceForm(saved: Days) {
  var days: Days? = saved

  <section>
    <hgroup>
      <h2>"Continuances"</h2>
      <p>
        "The limit is counted from a hearing's first session. A change leaves recorded ones alone."
      </p>
    </hgroup>
    <form on.submit={await save(@days else return)}>
      <div class="row">
        <label for="longest-continuance">"Longest continuance"</label>
        <input id="longest-continuance" inputmode="numeric" required value={edit @days}/>
        "days"
      </div>
      <footer><button disabled={@days == saved}>"Save the limit"</button></footer>
    </form>
  </section>
}

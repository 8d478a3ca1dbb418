import calls { CallError }
import icons { Icon }
import ./desk
import ./screens/case_file
import ./screens/docket

pub view Layout(children: view()) {
  <div class="shell">
    <header>
      <a class="brand" href="/"><Icon name={icons.landmark}/>{desk.register.district.name}</a>
    </header>
    <main class="flow">children()</main>
  </div>
}

view NotFound(error: CallError) at else in Layout {
  <title>"Not found"</title>
  <h1>{error.message}</h1>
  <p><a href="/">"Back to the cases"</a></p>
}

pub view Missing(what: Str) {
  <title>"Not found"</title>
  <h1>"There's no such {what}"</h1>
  <p><a href="/">"Back to the cases"</a></p>
}

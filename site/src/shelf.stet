// The lists under the trace.
import widgets/tabs
import ./comebacks { Comebacks }
import ./method { Method }
import ./results { Results }

table Topic | title: Str {
  comebacks | "Great comebacks"
  results   | "Every game"
  method    | "The odds"
}

pub view Shelf() {
  var topic = Topic.comebacks

  <section class="panel">
    <tabs.Tabs
      id="shelf"
      aria-label="Lists"
      items={Topic.all}
      selected={@topic}
      on.select={@topic = value}
    >
      view label(tab) { "{tab.title}" }
    </tabs.Tabs>
    <tabs.Panel id="shelf">
      match @topic {
        :comebacks => <Comebacks/>
        :results => <Results/>
        :method => <Method/>
      }
    </tabs.Panel>
  </section>
}

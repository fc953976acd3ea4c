import ../rules/analysis { Analysis }
import ../session
import ../words
import ./verdict { Figures, Verdict }

pub view Results(found: Analysis) {
  <div class="results">
    <section class="panel picture">
      <header>
        <hgroup><h2>{session.source.name}</h2><p class="summary">{words.summary(found)}</p></hgroup>
      </header>
    </section>
    <Verdict found={found}/>
    <section class="panel details">
      <Figures found={found}/>
    </section>
  </div>
}

// The card on which the ranger explains the gallery that's being studied.
import ./rules/findings { Finding }
import ./words

pub view FieldNote(finding: Finding) {
  <aside class="field-note" aria-label="Field note">
    match finding {
      :nursery(species, eggs, chambers) => {
        <h2>"{words.species_name(species)} nursery"</h2>
        <p>{words.nursery_story(species)}</p>
        <p class="figures">"{eggs.with_noun("egg", "eggs")} laid, {chambers} reached a chamber"</p>
      }
      :larva(species, stage, percent_fed) => {
        <h2>"{words.species_name(species)} gallery"</h2>
        <p>{words.larva_story(stage)}</p>
        <progress aria-label="Meal" max="100" value={percent_fed}></progress>
        <p class="figures">"{percent_fed}% of a full meal"</p>
      }
    }
  </aside>
}

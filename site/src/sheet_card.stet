// Draws one panelist's sheet.
import icons { Icon }
import ./setup { Language, panelist_number }
import ./sheets { Edition, Line, Sheet, edition_text }
import ./study

table Phrase   | english: Str                            | french: Str {
  title        | "Smelling sheet"                        | "Fiche d’olfaction"
  name         | "Name"                                  | "Nom"
  instructions | "Smell the blotters in this order. Check each code first, and don’t go back." | "Sentez les mouillettes dans cet ordre. Vérifiez chaque code et ne revenez pas en arrière."
  pause        | "Pause for"                             | "Pause de"
  rest         | "Nothing to smell: rest for this turn." | "Rien à sentir : passez ce tour."
  edition      | "Edition"                               | "Édition"
}

fn Phrase.said_in(self, language: Language) -> Text {
  match language {
    :english => @english
    :french => @french
  }
}

// None of its parameters can hold text.
pub view SheetCard(sheet: Sheet, edition: Edition, language: Language) {
  // The study has the scents' names. Nothing that this draws or calls may read it, or the storage
  // that it's kept in.
  claim never uses study.plan
  claim never uses Storage

  <article class="sheet paper light" lang={language.tag}>
    <header>
      <div><h2>{Phrase.title.said_in(language)}</h2><p>"Session {sheet.session + 1}"</p></div>
      <strong>{panelist_number(sheet.panelist)}</strong>
    </header>
    <div class="blanks"><span>{Phrase.name.said_in(language)}</span><span>"Date"</span></div>
    <p>{Phrase.instructions.said_in(language)}</p>
    <ol>
      for position, line in sheet.lines key position {
        <SheetLine number={position + 1} line={line} language={language}/>
      }
    </ol>
    <small class="edition">"{Phrase.edition.said_in(language)} {edition_text(edition)}"</small>
  </article>
}

view SheetLine(number: Int, line: Line, language: Language) {
  <li>
    <span class="turn">"{number}"</span>
    if line.code is some(code) {
      <b class="blotter">"{code}"</b>
      <span class="impressions"></span>
    } else {
      <em>{Phrase.rest.said_in(language)}</em>
    }
    if line.pause is some(minutes) {
      <span class="pause">
        <Icon name={icons.hourglass}/>"{Phrase.pause.said_in(language)} {minutes} min"
      </span>
    }
  </li>
}

// What saving or removing a merchant would do.
import calls { CallError }
import ../../src/merchants { Preview }

pub view MerchantPreview(preview: Preview?, failure: CallError?) {
  if failure is some(error) {
    <p class="alert danger" role="status">{error.message}</p>
  } else if preview is some(found) {
    <p class="alert" role="status">
      "Open questions: {found.questions_before.with_commas()} now, {found.questions_after.with_commas()} afterward."
      if found.gained.is_empty() and found.lost.is_empty() {
        " It gains and loses no saved charges."
      }
    </p>
    <Texts verb="Gains" texts={found.gained}/>
    <Texts verb="Loses" texts={found.lost}/>
  }
}

view Texts(verb: Str, texts: List<Text>) {
  if texts.is_empty() { return }

  <div class="texts">
    <strong>"{verb} {texts.size.with_noun("text", "texts")}"</strong>
    <ul class="lines preview" aria-label={verb} tabindex="0">
      for text in texts row_height 40 { <li><span class="merchant">{text}</span></li> }
    </ul>
  </div>
}

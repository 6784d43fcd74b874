// Small views of a voice, which several screens draw.
import ../../share/voices { Voice }

pub view VoiceCard(voice: Voice, children: view()) {
  <div class="card voice-card">
    <hgroup>
      <h2>{voice.label}</h2>
      <p><span lang="ka">{voice.georgian}</span>" · {voice.romanized}"</p>
    </hgroup>
    children()
  </div>
}

// How many singers a voice has.
pub view Cover(steady: Int, learning: Int) {
  <span class="cover">
    if steady == 0 {
      <span class="standing" data-standing="lacking">"Nobody steady"</span>
    } else {
      <span class="standing" data-standing="steady">"{steady} steady"</span>
    }
    if learning > 0 {
      <span class="standing" data-standing="learning">"{learning} learning"</span>
    }
  </span>
}

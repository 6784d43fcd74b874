// Small views of a voice, which several screens draw.
import icons { Icon }
import ../../share/voices { Cover, Standing, Voice }

pub view VoiceCard(voice: Voice, children: view()) {
  <div class="card voice-card">
    <hgroup>
      <h2>{voice.label}</h2>
      <p><span lang="ka">{voice.georgian}</span>" · {voice.romanized}"</p>
    </hgroup>
    children()
  </div>
}

// A trio's three voices, with the learner's marked. `singer` draws whoever takes one of them.
pub view Stave(learning: Voice, singer: view(Voice)) {
  <dl class="stave">
    for voice in Voice.all {
      <div class.learner={voice == learning}><dt>{voice.label}</dt><dd>singer(voice)</dd></div>
    }
  </dl>
}

pub view CoverBadges(cover: Cover) {
  Cover { steady, learning } = cover

  <span class="cover">
    if steady == 0 {
      <span class="standing" data-standing="lacking">"Nobody steady"</span>
    } else {
      <span class="standing" data-standing="steady">"{steady} steady"</span>
    }
    if learning > 0 {
      <span class="standing" data-standing="learning">"{learning} learning"</span>
    }
  </span>
}

pub view StandingBadge(standing: Standing) {
  <span class="standing" data-standing={standing.name}>
    match standing {
      :steady => <Icon name={icons.anchor}/>
      :learning => <Icon name={icons.sprout}/>
      :not_started => {}
    }
    {standing.label}
  </span>
}

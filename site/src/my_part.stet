// A singer's own standing in one voice of a song, with the button that changes their request.
import icons { Icon }
import ../../share/voices { Standing, Voice }
import ../../src/my_parts
import ../../src/songs { SongName }
import ./voice_parts { StandingBadge }

pub view MyPart(song: SongName, voice: Voice, standing: Standing) {
  live name = "{voice.name} in {song.label}"

  <span class="my-part">
    if standing is :not_started and not song.is_put_away {
      <button
        class="ghost small ask"
        aria-label="Ask to learn {@name}"
        on.click={await Server.my_parts.ask(song.id, voice)}
      >
        "Ask to learn"
      </button>
    } else {
      <StandingBadge standing={standing}/>
    }
    if standing is :learning {
      <button
        class="ghost small icon"
        aria-label="Stop learning {@name}"
        title="Stop learning"
        on.click={await Server.my_parts.withdraw(song.id, voice)}
      >
        <Icon name={icons.x}/>
      </button>
    }
  </span>
}

// What a visitor sees: what the app is for, and the form to sign in.
import ./sign_in { SignInForm }

pub view Welcome() {
  <main class="welcome">
    <div class="welcome-words">
      <p lang="ka">"სამი ხმა, ერთი სიმღერა"</p>
      <h1>"Hold Your Own Voice"</h1>
      <p>
        "A Georgian song has three voices, and yours comes easiest between two that are sure of theirs. Ask to learn one, say when you're coming, and your teacher will find you a trio."
      </p>
      <svg
        viewBox="0 0 480 150"
        role="img"
        aria-label="Three voices that meet on one note, with the learner's in the middle"
      >
        <path d="M4 40C50 40 56 12 100 12S150 44 196 44 240 16 286 16 380 84 460 84"/>
        <path
          class="learner"
          d="M4 84C50 84 60 56 104 56S150 88 196 88 244 62 290 62 380 84 460 84"
        />
        <path d="M4 128H120C150 128 156 140 190 140H270C360 140 380 84 460 84"/>
        <circle cx="464" cy="84" r="9"/>
      </svg>
    </div>
    <SignInForm/>
  </main>
}

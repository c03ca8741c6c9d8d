// What a visitor sees: what the board is for, and the form to sign in.
import ./sign_in { SignInForm }

pub view Welcome() {
  <main class="welcome">
    <div class="pitch">
      <h1>"You are currently " <strong>"second."</strong></h1>
      <p>
        "A bidding board for building materials, where the best offer isn't always the cheapest."
      </p>
      <ol>
        <li>
          "The purchaser says what a day of waiting costs, and what a day of credit is worth."
        </li>
        <li>"You offer a price, a delivery time and payment terms, and are told your place."</li>
        <li>
          "Improve any of the three until the deadline. No rival ever sees your name or terms."
        </li>
      </ol>
    </div>
    <div class="door"><SignInForm/></div>
  </main>
}

// What a visitor sees: the sign-in form, and a made-up pair of offers to try the chart on.
import icons { Icon }
import ../../share/deal { Deal }
import ../../share/listing { Room }
import ../../share/turnout { Turnout }
import ./earnings { Earnings, Named }
import ./marker { audience_marker }
import ./sign_in { SignInForm }

const room = Room { seats: 60, ticket_price: 20 }

pub view Welcome() {
  live marker = audience_marker(Turnout {}, room)

  <main>
    <div class="curtain">
      <div>
        <div class="pitch">
          <Icon name={icons.drama}/>
          <h1>"Flat Fee " <em>"or"</em> <br/> " Door Split"</h1>
          <p>
            "Find an open run, make the house an offer, and see what you'd each take home, from an empty room to a full one."
          </p>
          <p>"No other company ever sees your terms."</p>
        </div>
        <SignInForm/>
      </div>
    </div>
    <section class="example stack">
      <hgroup>
        <h2>"$240 a night, or 40% of the door?"</h2>
        <p>"It depends on who comes. Drag across this example, of 60 seats at $20."</p>
      </hgroup>
      <Earnings
        room={room}
        performances={8}
        newest={Named { name: "the door split", deal: Deal { rent: 0, percent: 40, minimum: 0 } }}
        previous={Named { name: "the flat fee", deal: Deal { rent: 240, percent: 0, minimum: 0 } }}
        marker={@marker}
      />
    </section>
  </main>
}

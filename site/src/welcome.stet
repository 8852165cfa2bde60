// What a visitor sees: the idea, and the form to sign in or join.
import icons { Icon }
import ./sign_in { SignInForm }

pub view Welcome() {
  <main class="welcome">
    <div class="pitch">
      <Icon name={icons.moon_star} class="moon"/>
      <h1>"Someone awake to notice"</h1>
      <p>"“I'll message when I get there” only works if somebody is up to see that you haven't."</p>
      <ol>
        <li><b>"List your check-ins."</b> " After the night bus, or at the end of the trail."</li>
        <li>
          <b>"Choose your friends."</b> " Only they see your plans, and they pick their own hours."
        </li>
        <li><b>"Close the gaps."</b> " See how long a missed check-in could go unnoticed."</li>
      </ol>
      <small>"This is a board for friends. It doesn't contact the emergency services."</small>
    </div>
    <div class="door"><SignInForm/></div>
  </main>
}

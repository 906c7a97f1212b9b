import widgets/shortcuts
import ../keyboard

pub view Help() {
  <div class="help">
    <div>
      <p>
        "Make his nose "
        <b>"exactly"</b>
        " as long as the gap, and he’ll use it as a bridge. Statements pass by on the line, and "
        <b>"Say it"</b>
        " speaks the one in the spotlight."
      </p>
      <ul>
        <li><b>"A lie"</b> " adds the length on its card."</li>
        <li><b>"A truth"</b> " takes that length away, or all the nose there is."</li>
        <li>"A statement is judged " <b>"just before"</b> " it’s spoken, so the order matters."</li>
        <li><b>"A dark card"</b> " is shouted, and afterward one crow flies off."</li>
        <li>
          <b>"A green card"</b> " is sung, and afterward one more sheep wanders in, up to five."
        </li>
        <li>
          <b>"A joined card"</b>
          " is one remark, and mentions whatever either half does. With “and” it’s true only if both halves are, and with “or” if either is, or both."
        </li>
        <li>"Each card can be said once. Those that you let pass come round again."</li>
        <li>
          <b>"The ×"</b>
          " beside a remark strikes out just that one, at no cost, and the later ones are judged afresh."
        </li>
      </ul>
      <p>
        "There’s a star for crossing, one for using the fewest remarks, and one for doing without a hint. Stopping the line and taking remarks back cost nothing."
      </p>
      <p>
        "An unfinished attempt is kept when you leave or reload, and so is its hint, even if you start over. Once he’s across, you can play again for all three stars."
      </p>
    </div>
    <shortcuts.Sheet commands={keyboard.commands}/>
  </div>
}

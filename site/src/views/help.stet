import widgets/dialog

// The children list the page's shortcuts.
pub view Help(children: view(), on.close) {
  <dialog.Dialog aria-label="How plans are made" on.close={on.close()}>
    <div class="stack">
      <h2 tabindex="-1" autofocus>"How plans are made"</h2>
      <ul>
        <li>"A step is placed only where it and its undo time fit in one unbroken window."</li>
        <li>
          "No more copies go down than the cluster can spare. A copy counts as down until its undo time is over, and the main server goes last."
        </li>
        <li>"A dated freeze always overrides the weekly pattern."</li>
        <li>"A wait runs from the arrival until the last server's work is done."</li>
        <li>
          "A booked step holds its server until its undo time ends, and every other plan keeps to it. A plan that isn't booked holds nothing."
        </li>
        <li>"A booking never moves by itself. If it no longer keeps the rules, it's flagged."</li>
        <li>"All times are whole hours in UTC."</li>
      </ul>
      <h3>"Keys"</h3>
      <p>
        "In a week, the arrows move, Shift and the arrows select a block, and Space paints it. Escape cancels a drag."
      </p>
      children()
      <footer class="row"><button class="end" on.click={on.close()}>"Close"</button></footer>
    </div>
  </dialog.Dialog>
}

// What the papyrus says during a friendly.

pub view Friendly() {
  <section class="friendly">
    <p><strong>"A friendly"</strong> ", which won't change your best."</p>
  </section>
}

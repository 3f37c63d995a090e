import ../village { Village }

pub view Help(village: Village) {
  <dl>
    <dt>"Run"</dt>
    <dd>"Press and hold on the mud"<span>", or use the arrows or " <kbd>"WASD"</kbd></span></dd>
    <div class="keys-only">
      <dt>"One knot"</dt>
      <dd><kbd>"Q"</kbd> " hauls in, " <kbd>"E"</kbd> " pays out"</dd>
      <dt>"Brake"</dt>
      <dd><kbd>"Shift"</kbd> " digs her heels in"</dd>
    </div>
    if village.pools > 0 {
      <dt>"Beware"</dt>
      <dd>
        if village.hippos > 0 { "Pools are slick; hippos shove" } else { "Pools are slick" }
      </dd>
    }
  </dl>
}

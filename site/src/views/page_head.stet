pub view PageHead(kicker: Str, title: Str, children: view()) {
  <header class="page-head">
    <p class="small-caps">{kicker}</p>
    <h2>{title}</h2>
    <p class="standfirst aside" role="status">children()</p>
  </header>
}

<svg xmlns="http://www.w3.org/2000/svg" viewBox="0 0 16 16">
  <path fill="#c8975c" d="M4 5h8v1h2v2h1v5h-2v2H4v-1H2v-2H1V8h1V6h2z"/>
  <path fill="#55b83a" d="M7 5V3H4V1h3v1h2V0h4v2h-2v1H9v2z"/>
  <path fill="#291016" d="M4 8h2v2H4zM10 8h2v2h-2zM6 12h4v1H6z"/>
</svg>

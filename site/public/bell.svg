<svg xmlns="http://www.w3.org/2000/svg" viewBox="-14 -3 28 28" stroke="#3b2a1e" stroke-width="1.6">
  <path d="M-3,3 v-4 h6 v4" fill="none"/>
  <circle cy="21" r="2.5" fill="#3b2a1e"/>
  <path d="M-6,2 h12 q3,0 3.5,8 q0,6 2.5,9 q-12,4 -24,0 q2.5,-3 2.5,-9 q.5,-8 3.5,-8Z" fill="#f7c62f"/>
</svg>

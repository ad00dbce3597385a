<svg xmlns="http://www.w3.org/2000/svg" viewBox="0 0 32 32"><rect x="7" y="2" width="18" height="28" rx="4" fill="#10162c" stroke="#3ddc97" stroke-width="3"/><circle cx="25" cy="7" r="6" fill="#ffc14d"/></svg>

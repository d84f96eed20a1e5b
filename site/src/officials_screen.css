.jobs { display: grid; grid-template-columns: repeat(auto-fit, minmax(min(100%, 26rem), 1fr)); gap: 1rem }
article > button { align-self: start; justify-self: start; margin-top: auto }

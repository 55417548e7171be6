<style>
text { font: 12px Helvetica, Arial, "Liberation Sans", sans-serif; fill: #1f2933 }
.paper { fill: #f5f6f8 }
.title { font-size: 26px; font-weight: bold }
.lead { font-size: 15px }
.quiet { fill: #616e7c }
</style>

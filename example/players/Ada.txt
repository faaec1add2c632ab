# The words that Ada knows.
certain
instead
nastier
painter
parties
retains
stained
teasing
trained
trainer
